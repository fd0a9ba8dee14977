// Compares the server with a plain model, over generated batches and rounds of sign-offs at once.
// The model knows a batch by its list of payments, and uses none of the server's code.
import keys
import tasks
import server/scenarios { TestClient }
import ./desk { new_batch, new_clerk, sign_off, status_of, with_server }

with scenarios
with Keys, keys.KeyChecks = desk.server_keys()

// There are few, so that files are often the same, or differ only in order, length or spelling.
table Payment | text: Str {
  plain       | "123456782,000000012,5.00"
  padded      | "123456782,000000012,05.00"
}

type File = List<Payment> where 1 <= it.size <= 2
type Arrival = uploaded | with_other_endings | corrected

data Sent { file: File, arrival: Arrival, round: Round, is_confirmed: Bool }
type Round = Int where 0 <= it <= 2
type Batches = List<Sent> where 2 <= it.size <= 6

fn Sent.send(self, client: TestClient) -> Text {
  texts = @file.map(payment => payment.text)
  match @arrival {
    :uploaded => new_batch(client, texts.join("\n"))
    :with_other_endings => new_batch(client, "\u{feff}{texts.join("\r\n")}\r\n")
    :corrected => desk.corrected(client, new_batch(client, "header\n{texts.join("\n")}"), "1,drop")
  }
}

test "payments are ready twice just if a signer confirms it" (batches: Batches) {
  set_time_limit(5m)
  with_server(() => {
    (uploaders, signers) = ([new_clerk("ann"), new_clerk("bo")], [new_clerk("cy"), new_clerk("di")])
    paths = List.filled_by(batches.size, at => batches[at].send(uploaders[at % 2]))
    var ready = Map<Text, File>()

    for round in 0..=2 {
      replies = tasks.map_index(batches.size, at => {
        if batches[at].round != round { return none }
        query: Str = if batches[at].is_confirmed { "?repeat_confirmed=true" } else { "" }
        some(sign_off(signers[at % 2], paths[at], query))
      })

      // Whoever didn't confirm has to have been first, so they're counted before those who did.
      for is_confirmed in [false, true] {
        for at, sent in batches {
          if sent.is_confirmed == is_confirmed and replies[at]?.status() == 200 {
            expect is_confirmed or not ready.values().has(sent.file)
            ready[paths[at]] = sent.file
          }
        }
      }

      for at, sent in batches {
        if replies[at] is some(reply) and reply.status() != 200 {
          expect not sent.is_confirmed and ready.get(desk.batch_repeated(reply)) == sent.file
        }
      }
    }

    for path in paths {
      expect (status_of(signers[0], path) == "ready") == ready.has(path)
    }
  })
}
