// Joining, signing in, and a user's own account.
import calls { Edit }
import error
import unicode
import server/backend { Password, Session, User }
import server/members { Member }
import ../share/joining { anyone_may_join }
import ./account_mail
import ./name_looks
import ./roles { Role }
import ./state { State, UserName, database }

pub fn name_of(db: State, user_id: Str) -> Text { db.names.get(user_id) else "" }

pub fn member_ids(db: State) -> List<Text> { db.names.all().keys() }

// Someone whom a page offers by name, as a rival or as a host.
pub data Named { key id: Text, name: Text }

pub fn in_name_order(db: State, members: [Member]) -> List<Named> {
  named = members.map(member => Named { id: member.id, name: name_of(db, member.id) })
  named.sorted_by(person => unicode.name_key(person.name))
}

export query my_name(user: User, db: State) -> UserName { own_name(db, user) }

fn own_name(db: State, user: User) -> UserName {
  db.names.get(user.id) else panic("joining saves a name")
}

export mutation rename(user: User, edit db: State, name: Edit<UserName>) -> UserName {
  new_name = name.over(own_name(db, user))
  set_name(edit db, user.id, new_name)
  new_name
}

pub fn set_name(edit db: State, user_id: Str, name: UserName) {
  if objection_to(db, user_id, name) is some(why) { fail calls.invalid(why, field: "name") }
  db.names.put(user_id, name)
}

fn objection_to(db: State, user_id: Str, name: Str) -> Literal? {
  if name_looks.key(name).is_empty() { return "Enter a name that others can see." }
  if name_looks.reorders_text(name) { return "That name has hidden characters, so type it afresh." }
  if is_taken(db, user_id, name) { "Someone already has that name." } else { none }
}

// A rival is picked by name, so no two people may have the same one.
fn is_taken(db: State, user_id: Str, name: Str) -> Bool {
  holders = db.names.all_with_key(it => it.name_key, name_looks.key(name))
  holders.keys().any(id => id != user_id)
}

// For an admin who comes from the settings, and so can't be asked for another name.
pub fn free_admin_name(db: State, user_id: Str) -> UserName {
  var name: UserName = "Admin", number = 1
  while is_taken(db, user_id, name) {
    number += 1
    name = "Admin {number}"
  }

  name
}

export query is_host(user: User) -> Bool { user.role >= Role.host.rank() }
export query is_admin(user: User) -> Bool { user.role >= Role.admin.rank() }

// The page calls this twice: the first call mails a code, and the second brings it. Without that, a
// stranger could take someone's address, and be made a host by an admin who goes by it. The name
// is checked and saved in the transaction that adds the user.
export mutation join(
  edit session: Session,
  name: UserName,
  email: Text,
  password: Password,
  code: Text?,
) by anyone {
  safe to repeat

  if not anyone_may_join { fail calls.forbidden("You need an invitation to join.") }
  account_mail.check_can_send()
  backend.sign_up_with_code(edit session, email, password, code, database, (draft, user) => {
    if objection_to(draft.state, user.id, name) is some(why) {
      fail error.with_sentence(error.conflict(), why)
    }

    draft.state.names.insert(user.id, name)
  })
}

export mutation sign_in(edit session: Session, email: Text, password: Password) by anyone {
  safe to repeat

  backend.sign_in(edit session, email, password, database)
}

export mutation change_password(
  edit session: Session,
  user: User,
  old_password: Password,
  new_password: Password,
) {
  backend.change_password(edit session, user, old_password, new_password, database, (_, _) => {})
}
