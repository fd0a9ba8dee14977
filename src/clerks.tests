import keys
import tasks
import server/scenarios { Reply, TestClient, anonymous, as_user }
import server/test_db
import server/two_worlds
import ./desk {
  add_clerk, administrator, credentials, is_signed_in, new_clerk, password_of, request_change,
  signed_in_with, try_sign_in, with_server,
}

with scenarios
with Keys, keys.KeyChecks = desk.server_keys()

test "only the administrator adds clerks" {
  with_server(() => {
    body = credentials("ann", "a long password")
    guesser = as_user("guesser").with_header("authorization", "Bearer a guess at the token")
    expect anonymous().post("/clerks", body).status() == 401
    expect guesser.post("/clerks", body).status() == 401

    added = administrator().post("/clerks", body)
    expect added.status() == 201 and added.text_at("name") == "ann"
  })
}

test "a clerk needs a plain name and a sound password" {
  with_server(() => {
    for name in ["", "Ann", "ann ", "änn", "(administrator)", "a".repeat(65)] {
      expect add_clerk(name).status() == 400
    }

    for password in ["short", "iloveyou"] {
      expect administrator().post("/clerks", credentials("ann", password)).status() == 400
    }

    expect test_db.rows("select name from clerk").is_empty()
  })
}

test "a name is given out once, even if it's asked for twice at once" {
  with_server(() => {
    expect tasks.map_index(2, _ => add_clerk("ann").status()).sorted() == [201, 409]
  })
}

test "adding a clerk ignores an idempotency key" {
  with_server(() => {
    keyed = administrator().with_header("idempotency-key", "monday")
    expect add_clerk("cy", by: keyed).status() == 201
    expect desk.is_refused(add_clerk("cy", by: keyed), 409, "name_taken")
    expect add_clerk("cyril", by: keyed).status() == 201
  })
}

fn try_change(client: TestClient, old_password: Str, new_password: Str) -> Int {
  request_change(client, old_password, new_password).status()
}

test "a new password ends the old one, and all of that clerk's sessions" {
  with_server(() => {
    (ann, left_open, bo) = (new_clerk("ann"), desk.signed_in("ann"), new_clerk("bo"))
    expect try_change(ann, "a wrong password", "a new password") == 403
    expect try_change(ann, password_of("ann"), "short") == 400
    expect try_change(ann, password_of("ann"), "a new password") == 204

    expect not is_signed_in(ann) and not is_signed_in(left_open) and is_signed_in(bo)
    expect try_sign_in("ann", password_of("ann")).status() == 401
    expect try_sign_in("ann", "a new password").status() == 204
  })
}

// Whoever learned it could sign off their own batch in that clerk's name.
test "no reply to anyone else depends on the password that a clerk chose" {
  set_time_limit(5m)

  // Signing in with the right password is meant to tell, so the scene tries a wrong one itself.
  two_worlds.run(with_server, except: ["POST /session"], worlds => {
    (ann, bo) = (new_clerk("ann"), new_clerk("bo"))
    path = desk.new_batch(ann, desk.good_line)
    _ = worlds.secretly_either(
      owner: ann,
      outsiders: [bo, administrator(), anonymous()],
      () => request_change(ann, password_of("ann"), "a new password"),
      () => request_change(ann, password_of("ann"), "quite another, and a longer one"),
    )

    // Ann herself can tell which it was. A refusal takes longer, so even out the clocks afterward.
    later = Clock.now() + 10s
    _ = ann.post("/session", credentials("ann", "a new password"))
    scenarios.wait(later - Clock.now())

    expect try_sign_in("ann", "a guess at it").status() == 401
    for (outsider, status) in [(bo, 403), (administrator(), 403), (anonymous(), 401)] {
      expect outsider.post("/session/end-others", `{"password": "a new password"}`).status()
        == status
    }

    expect add_clerk("ann").status() == 409
    expect desk.sign_off(bo, path).status() == 200
    expect desk.correct(bo, desk.new_batch(bo, "oops"), "1,{desk.good_line}").status() == 201
  })
}

// ## What a new password may be

fn is_bad_password(reply: Reply) -> Bool {
  reply.status() == 400 and reply.text_at("code") == "bad_password"
}

test "a clerk can't change their password to their name" {
  with_server(() => {
    name = "rosalind.achebe"
    rosalind = new_clerk(name)
    for guess in [name, "Rosalind.Achebe"] {
      expect is_bad_password(request_change(rosalind, password_of(name), guess))
      expect try_sign_in(name, guess).status() == 401
    }

    expect is_signed_in(rosalind) and try_sign_in(name, password_of(name)).status() == 204
  })
}

const long_name: Str = "kris.strauss"

type Spelling = small | capital | foreign

// Other alphabets have their own capital or small forms of some letters.
fn spelled(letter: Char, spelling: Spelling) -> Text {
  match (spelling, letter) {
    (:foreign, 'k') => "\u{212a}"
    (:foreign, 'i') => "\u{130}"
    (:foreign, 's') => "\u{17f}"
    (:capital, _) => "{letter}".upper_ascii()
    else => "{letter}"
  }
}

type Padding = nothing | space | line_break | wide_space | digit | invisible

table padding_text(padding: Padding) -> Str {
  :nothing    => ""
  :space      => " "
  :line_break => "\n"
  :wide_space => "\u{3000}"
  :digit      => "1"
  :invisible  => "\u{200b}"
}

// Adding a clerk says whether the password is a sound one, and a change has to agree.
fn expect_judged_alike(password: Str) {
  with_server(() => {
    usual = password_of(long_name)
    added = administrator().post("/clerks", credentials(long_name, password))
    if added.status() == 201 {
      clerk = signed_in_with(long_name, password)
      expect try_change(clerk, password, usual) == 204
      expect try_change(desk.signed_in(long_name), usual, password) == 204
    } else {
      expect is_bad_password(added)
      clerk = new_clerk(long_name)
      expect is_bad_password(request_change(clerk, usual, password))
      expect is_signed_in(clerk)
    }
  })
}

test "a change takes just the passwords that adding a clerk does" (
  spellings: [Spelling; 12],
  padding: Padding,
) {
  set_time_limit(5m)
  letters = long_name.char_list()
  name = List.filled_by(12, i => spelled(letters[i], spellings[i])).join("")
  expect_judged_alike(name + padding_text(padding))
}

test "a change and adding a clerk agree on odd passwords too" {
  set_time_limit(2m)
  expect_judged_alike(
    each(
      "",
      "7 chars",
      "ILoveYou",
      " kris.strauß",
      "kr\u{131}s.strauss",
      "krI\u{307}s.strauss",
      "krís.strauss",
      "a nul \u{0} inside",
      "ab".repeat(2_048),
      "ab".repeat(2_049),
    )
  )
}

// ## A new password has to be new

test "a clerk can't change their password to the one that they have" {
  with_server(() => {
    (ann, left_open) = (new_clerk("ann"), desk.signed_in("ann"))
    reply = request_change(ann, password_of("ann"), password_of("ann"))
    expect is_bad_password(reply)
    expect reply.text_at("error") == "The new password is the one that you already have."
    expect is_signed_in(ann) and is_signed_in(left_open)
  })
}

// Some of these are the same character to a sign-in, and some only look it.
type Accent = composed | decomposed | two_marks | two_marks_swapped | capital | none_at_all | wide

table accented(accent: Accent) -> Str {
  :composed          => "\u{e9}"
  :decomposed        => "e\u{301}"
  :two_marks         => "e\u{301}\u{323}"
  :two_marks_swapped => "e\u{323}\u{301}"
  :capital           => "\u{c9}"
  :none_at_all       => "e"
  :wide              => "\u{ff45}\u{301}"
}

// Adds Ann with this password, and signs her in.
fn ann_with(password: Str) -> TestClient {
  expect administrator().post("/clerks", credentials("ann", password)).status() == 201
  signed_in_with("ann", password)
}

// Signing in says whether a password is the current one, and a change has to agree.
test "a change is refused just when its new password already signs the clerk in" {
  set_time_limit(5m)
  current = "caf{accented(each(Accent.all))} au lait"
  wanted = "caf{accented(each(Accent.all))} au lait{each("", " ")}"
  with_server(() => {
    ann = ann_with(current)
    is_current = try_sign_in("ann", wanted).status() == 204
    before = test_db.rows("select * from clerk")

    // Without the old password, there's no telling which it is.
    guessed = request_change(ann, "a wrong password", wanted)
    expect guessed.status() == 403
    expect guessed.body == request_change(ann, "a wrong password", "quite another one").body

    reply = request_change(ann, current, wanted)
    if is_current {
      expect is_bad_password(reply)
      expect is_signed_in(ann) and test_db.rows("select * from clerk") == before
    } else {
      expect reply.status() == 204
      expect try_sign_in("ann", current).status() == 401
      expect try_sign_in("ann", wanted).status() == 204
    }
  })
}

test "a wrong old password gets 403, even if the new one is the same or is the clerk's name" {
  with_server(() => {
    clerk = new_clerk(long_name)
    expect try_change(clerk, "a wrong password", "a wrong password") == 403
    expect try_change(clerk, "a wrong password", long_name) == 403
  })
}

test "refused new passwords don't count as wrong guesses" {
  with_server(() => {
    (clerk, current, began) = (new_clerk(long_name), password_of(long_name), Clock.now())
    for _ in 0..12 {
      expect try_change(clerk, current, current) == 400
      expect try_change(clerk, current, long_name) == 400
    }

    expect try_change(clerk, current, "a new password") == 204
    expect Clock.now() - began < 1s
  })
}
