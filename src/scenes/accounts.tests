// Signing up, with and without a join code, and removing an account.
import json
import server/scenarios { Reply, anonymous, as_user, day, start, wait }
import ../main
import ./helpers/server { sign_up, with_server }

const desk_code = "spring-clients-2027"

fn with_join_code(code: Str, scenario: fn()) {
  scenarios.run(main.main, settings: ["JOIN_CODE={code}"], scenario)
}

fn ask_to_join(name: Str, code: Str?) -> Reply {
  login = json.object().put("name", name).put("password", "{name} password")
  body = if code is some(sent) { login.put("code", sent) } else { login }
  anonymous().post("/join", body.finish())
}

fn log_in(name: Str) -> Reply {
  anonymous().post("/login", "name={name}&password={name}+password", :form)
}

fn is_bad_code(reply: Reply) -> Bool {
  reply.status() == 403 and reply.text_at("error") == "bad_code"
}

test "while a join code is set, signing up needs it" with scenarios {
  with_join_code(desk_code, () => {
    expect is_bad_code(ask_to_join("ann", none))
    for code in ["", "spring-clients-202", "Spring-clients-2027"] {
      expect is_bad_code(ask_to_join("ann", code))
    }

    expect log_in("ann").status() == 401

    joined = ask_to_join("ann", desk_code)
    expect joined.status() == 200
    expect as_user("ann").with_login(joined).get("/expeditions").status() == 200

    again = ask_to_join("ann", desk_code)
    expect again.status() == 409 and again.text_at("error") == "taken"
    (taken, free) = (ask_to_join("ann", "a guess"), ask_to_join("bob", "a guess"))
    expect is_bad_code(taken) and is_bad_code(free) and taken.body == free.body
  })
}

test "members keep their accounts and sessions when the join code is set or changed"
    with scenarios {
  with_server(() => {
    joined = ask_to_join("bob", "anything")
    expect joined.status() == 200
    bob = as_user("bob").with_login(joined)
    for code in [desk_code, "autumn-clients-2027"] {
      start(["JOIN_CODE={code}"])
      expect bob.get("/expeditions").status() == 200 and log_in("bob").status() == 200
      expect is_bad_code(ask_to_join("cat", none))
    }

    expect is_bad_code(ask_to_join("cat", desk_code))
    expect ask_to_join("cat", "autumn-clients-2027").status() == 200
  })
}

test "a join code of under 16 characters stops the server before it opens its data" with scenarios {
  scenarios.run(main.main, autostart: false, () => {
    code = each("spring-clients-", "", "ééééééééééééééé")
    ended = scenarios.run_command("JOIN_CODE='{code}'")
    expect ended.exit_code == 2 and ended.stdout == ""
    expect ended.stderr == "error: JOIN_CODE: must have at least 16 characters\n"
    expect scenarios.count_files_containing("") == 0

    start(["JOIN_CODE=spring-clients-2"])
    expect ask_to_join("ann", "spring-clients-2").status() == 200
    expect scenarios.count_files_containing("") > 0
  })
}

// What someone sends as the code, given the right one.
type Guess = right | nothing | cut_short(u8) | padded(Char) | upper_case | in_a_list | other(Text)

fn Guess.as_json(self, code: Str) -> Text {
  match self {
    :right => json.quote(code)
    :nothing => "null"
    :cut_short(size) => json.quote(code.first_bytes(size % code.size))
    :padded(char) => json.quote(if Int(char) % 2 == 0 { "{code}{char}" } else { "{char}{code}" })
    :upper_case => json.quote(code.upper_ascii())
    :in_a_list => "[{json.quote(code)}]"
    :other(text) => json.quote("?{text}")
  }
}

type ClientNumber = Int where 0 <= it <= 4
type CodeEnding = Text where not it.contains("\0")  // No environment variable has a NUL.
type Attempts = List<(ClientNumber, Guess)> where it.size <= 8

test "just those who send the join code get accounts, and it's never shown, logged or saved" (
  ending: CodeEnding,
  attempts: Attempts,
) with scenarios {
  code = desk_code + ending
  with_join_code(code, () => {
    var joined = Set<Text>()
    refusal = ask_to_join("stranger", none)
    expect is_bad_code(refusal)
    for (number, guess) in attempts {
      name = "client{number}"
      login = "\"name\":\"{name}\",\"password\":\"{name} password\""
      reply = anonymous()
        .with_header("idempotency-key", name)
        .post("/join", "\{{login},\"code\":{guess.as_json(code)}}")

      if guess is :right {
        expect reply.status() == if joined.add(name) { 200 } else { 409 }
      } else {
        expect reply.status() == 403 and reply.body == refusal.body
      }

      expect log_in(name).status() == if joined.has(name) { 200 } else { 401 }
      expect not reply.contains(desk_code)
    }

    expect not scenarios.server_log(0).any(line => line.contains(desk_code))
    expect scenarios.count_writes_containing(desk_code) == 0
  })
}

test "an old session needs the password to delete the account" with scenarios {
  with_server(() => {
    ann = sign_up("ann")
    wait(day)
    expect ann.delete("/me").status() == 403
    expect ann.call("DELETE", "/me", `{"password":"ann password"}`).status() == 204
  })
}
