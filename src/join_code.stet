// The code that the coach gives to their students, so that strangers can't sign up.
import settings
import sha256

const min_chars = 12

// Without a secret, anyone may join.
pub type JoinCode { secret: settings.Secret? }

pub fn from_settings() -> JoinCode {
  // `settings.secret` would take an empty code for none, and so let anyone in.
  secret = Env.get("JOIN_CODE").map(code => settings.Secret.of(code))
  if secret is some(code) and code.expose().char_count() < min_chars {
    fail settings.invalid("JOIN_CODE", "it needs at least {min_chars} characters")
  }

  JoinCode { secret }
}

pub fn JoinCode.admits(self, sent: Str?) -> Bool {
  claim result
    == if @secret is some(secret) { sent is some(text) and text.bytes == secret.expose().bytes }

  secret = @secret else return true
  sent is some(text) and sha256.constant_time_eq(text, secret.expose())
}
