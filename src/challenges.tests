import tasks
import server/scenarios { anonymous }
import ./main { play }
import ./people { invited }

test "a challenge goes to another member, and only one can wait between two people" with scenarios {
  play(() => {
    ((ann, ann_id), (bo, bo_id)) = (invited("ann"), invited("bo"))
    expect ann.send(Server.challenges.send(ann_id, :across, :crew)) fails e
      and e.message == "You can't challenge yourself."
    expect ann.send(Server.challenges.send("nobody", :across, :crew)) fails e
      and e.message == "That person isn't a member."
    expect anonymous().send(Server.challenges.send(bo_id, :across, :crew)) fails e
      and e.kind is :signed_out

    _ = ann.send(Server.challenges.send(bo_id, :across, :crew))
    expect ann.send(Server.challenges.send(bo_id, :down, :knee)) fails e
      and e.message.contains("already sent")
    expect bo.send(Server.challenges.send(ann_id, :down, :crew)) fails e
      and e.message.contains("already challenged you")
  })
}

test "each member can have one challenge that's open to anyone" with scenarios {
  play(() => {
    ((ann, _), (bo, _)) = (invited("ann"), invited("bo"))
    _ = ann.send(Server.challenges.send(none, :across, :crew))
    _ = bo.send(Server.challenges.send(none, :across, :crew))
    expect ann.send(Server.challenges.send(none, :down, :crew)) fails e
      and e.message.contains("already sent")
  })
}

test "only the person who was challenged can accept" with scenarios {
  play(() => {
    ((ann, _), (bo, bo_id), (cy, _)) = (invited("ann"), invited("bo"), invited("cy"))
    id = ann.send(Server.challenges.send(bo_id, :across, :crew))
    expect ann.send(Server.challenges.accept(id)) fails e and e.kind is :forbidden
    expect cy.send(Server.challenges.accept(id)) fails e and e.kind is :not_found
    expect cy.send(Server.challenges.call_off(id)) fails e and e.kind is :not_found
    bo.send(Server.challenges.accept(id))
  })
}

test "a challenge that has been called off can't be accepted" with scenarios {
  play(() => {
    ((ann, _), (bo, _)) = (invited("ann"), invited("bo"))
    id = ann.send(Server.challenges.send(none, :across, :crew))
    expect bo.send(Server.challenges.call_off(id)) fails e and e.kind is :forbidden
    ann.send(Server.challenges.call_off(id))
    expect bo.send(Server.challenges.accept(id)) fails e and e.message.contains("called off")
  })
}

test "when three people reach for an open challenge at once, one gets it" with scenarios {
  play(() => {
    id = invited("ann").0.send(Server.challenges.send(none, :across, :crew))
    takers = ["bo", "cy", "di"].map(name => invited(name).0)
    replies = simulate(
      only: [],
      () => tasks.map_index(3, i => takers[i].post_call(Server.challenges.accept(id))),
    )
    expect replies.map(reply => Int(reply.status())).sorted() == [200, 404, 404]
  })
}
