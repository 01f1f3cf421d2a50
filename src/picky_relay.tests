// A mail relay that can refuse some mail and take the rest, which a scene's usual one can't.
import net
import streams
import tasks

pub const relay_setting = "SMTP=127.0.0.1:2525"
pub const ok = "250 ok"

pub shared port Relay = Answers { answer, reply_to, accept, taken }

pub type Answers { replies: Map<Text, Text> = Map(), recipients: List<Text> = [] }

pub fn Answers.new() -> Answers { Answers {} }

// From now on, this is its reply to a recipient or a message that has these words.
pub fn Answers.answer(edit self, words: Str, reply: Str) { @replies[words] = reply }

pub fn Answers.reply_to(self, text: Str) -> Text {
  for words, reply in @replies {
    if text.contains(words) and reply != ok { return reply }
  }

  ok
}

pub fn Answers.accept(edit self, recipient: Str) { @recipients.push(recipient) }

// How many mails it has taken for this person.
pub fn Answers.taken(self, name: Str) -> Int { @recipients.count(it => it.contains("<{name}@")) }

pub fn serve() {
  listener = net.listen("127.0.0.1", 2525) catch e { panic("{e}") }
  tasks.workers(
    () => listener.next_client(),
    client => {
      converse(client) catch _ {}
    },
  )
}

fn converse(client: net.Conn) {
  var lines = streams.LineReader.new_fail_fast(1_000), recipient = "", reply = "220 ready"
  loop {
    client.add("{reply}\r\n")
    if not client.next_line(edit lines) { return }
    command = lines.line().utf8_lossy()
    reply = ok
    if command.starts_with("RCPT") {
      (recipient, reply) = (copy command, Relay.reply_to(command))
    } else if command == "DATA" {
      client.add("354 go on\r\n")
      var message = ""
      while client.next_line(edit lines) and lines.line() != "." {
        message.add(lines.line().utf8_lossy())
      }

      reply = Relay.reply_to(message)
      if reply == ok { Relay.accept(recipient) }
    }
  }
}
