// The code that the desk gives to those who may sign up. No other module can read it.
import error
import settings
import sha256
import server/account
import server/http { Request }

const min_chars = 16

pub type JoinCode {
  secret: settings.Secret?,  // none if anyone may sign up
}

pub fn from_settings() -> JoinCode {
  // To `settings`, an empty variable isn't set. Here, that would open the server to everyone.
  if Env.get_hidden("JOIN_CODE") is none { return JoinCode { secret: none } }
  secret = settings.secret("JOIN_CODE")
  if not (secret is some(code) and code.expose().char_count() >= min_chars) {
    fail settings.invalid("JOIN_CODE", "must have at least {min_chars} characters")
  }

  JoinCode { secret }
}

// A code that can't be read from the body, such as a number, is a wrong one.
pub fn JoinCode.check(self, request: Request) {
  claim if succeeds and @secret is some(code) {
    any account.text_if_sent(_, _) returned sent { sent is some(text) and text == code.expose() }
  }

  code = @secret else return
  sent = account.text_if_sent(request, "code") catch error.Error { status: 400, .. } { none }
  if not (sent is some(text) and sha256.constant_time_eq(text, code.expose())) {
    fail error.forbidden("Signing up needs the right join code.", code: "bad_code")
  }
}
