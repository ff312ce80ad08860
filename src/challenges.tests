import server/scenarios { anonymous }
import ./main { play }
import ./people { invited }

test "a challenge goes to another member, and only one can wait between two people" with scenarios {
  play(() => {
    ((ann, ann_id), (bo, bo_id)) = (invited("ann"), invited("bo"))
    expect ann.send(Server.challenges.send(ann_id, :across, :crew)) fails e
      and e.message == "You can't challenge yourself."
    expect ann.send(Server.challenges.send("nobody", :across, :crew)) fails e
      and e.message == "That person isn't a member."
    expect anonymous().send(Server.challenges.send(bo_id, :across, :crew)) fails e
      and e.kind is :signed_out

    _ = ann.send(Server.challenges.send(bo_id, :across, :crew))
    expect ann.send(Server.challenges.send(bo_id, :down, :knee)) fails e
      and e.message.contains("already sent")
    expect bo.send(Server.challenges.send(ann_id, :down, :crew)) fails e
      and e.message.contains("already challenged you")
  })
}

test "each member can have one challenge that's open to anyone" with scenarios {
  play(() => {
    ((ann, _), (bo, _)) = (invited("ann"), invited("bo"))
    _ = ann.send(Server.challenges.send(none, :across, :crew))
    _ = bo.send(Server.challenges.send(none, :across, :crew))
    expect ann.send(Server.challenges.send(none, :down, :crew)) fails e
      and e.message.contains("already sent")
  })
}
