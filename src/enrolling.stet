// Adding members to a class by pasting lines, and removing them.
import calls
import unicode
import server/backend { After, Staff, Tx, User }
import ./access
import ./account_mail
import ./addresses { Address }
import ./people
import ./state { Class, max_members, State, UserName }

// Checking the mail settings needs a port, so Paste's `save` is the transaction. Only a new address
// needs them.
export mutation paste(_: Staff, class_id: Text, lines: Text) -> After<Paste, ()> {
  After(Paste { class_id, lines, can_mail: account_mail.can_send() })
}

data Paste { class_id: Text, lines: Text, can_mail: Bool }

Paste is backend.Change {
  // A refusal also takes back the accounts and the mail of the lines above it.
  fn save(self, staff: Staff, edit db: State, edit tx: Tx) {
    class = access.own_class(db, User.of_staff(staff), @class_id)

    // The store's rules go by `tx.user_id`, and their proof can't see that it's this user's id.
    if class.mentor_id != tx.user_id { panic("a change is made for its caller") }
    var member_ids = copy class.member_ids, pasted = Set<Text>()
    for i, line in @lines.lines() {
      if unicode.trim(line).is_empty() { continue }
      entry = parse(line) catch BadLine(bad) { fail refusal(i, bad.reason) }

      // Finding an international address goes through every account, so a repeat isn't looked up.
      if not pasted.add(entry.address.text) { continue }

      // This also finds those that the lines above have just invited.
      known_id = addresses.find(tx.members, entry.address.text)?.id
      if known_id == staff.id { fail refusal(i, "has your own address.") }
      if known_id is some(id) and member_ids.has(id) { continue }
      if member_ids.size >= max_members {
        fail refusal(i, "would give the class more than {max_members} members.")
      }

      if known_id is none and not @can_mail {
        fail refusal(i, "has a new address, and this site can't send email yet.")
      }

      (name, address) = (entry.name, entry.address)
      member_ids.push(known_id else people.add_invitee(staff, edit db, edit tx, name, address))
    }

    db.classes.put(@class_id, Class { ..class, member_ids })
  }
}

fn refusal(index: Size, reason: Str) -> calls.CallError {
  calls.invalid("Line {index + 1} {reason} Nobody was added.", field: "lines")
}

data Entry { name: UserName, address: Address }
data BadLine { reason: Text }

// Splits at the last comma or tab, since a name may have those too.
fn parse(line: Str) -> Entry {
  // Classmates see the name, so it never has anyone's address in it.
  claim if succeeds { not result.name.has('@') }

  text = unicode.trim(line)
  at = text.bytes.find_last_where(byte => byte is ',' | '\t')
    else fail BadLine { reason: "needs a name, then a comma or a tab, and then an address." }
  address = addresses.parse(text[at + 1..])
    else fail BadLine { reason: "doesn't end in an email address." }
  before = unicode.trim(text[..at])
  if before.has('@') { fail BadLine { reason: "has more than one @." } }
  name = UserName.of(before) else fail BadLine { reason: "needs a name of up to 100 characters." }
  Entry { name, address }
}

// Their careers stay in the class.
export mutation remove(user: User, edit db: State, class_id: Text, member_id: Text) {
  db.classes.put(class_id, access.own_class(db, user, class_id).without(member_id))
}
