// Who may connect. A connection signs in with its first line, and keeps that role until it ends.
import net
import server/auth_throttle
import server/config
import ./rejection { Rejection }

pub type Role = analyst

pub type Access { analysts: config.Tokens }

pub fn from_env() -> Access {
  Access { analysts: config.tokens_from_env("ANALYST_TOKENS") }
}

pub fn Access.sign_in(self, socket: net.Conn, token: Str) -> Role {
  match auth_throttle.verify_token_text(socket, token, @analysts) {
    :valid(_) => :analyst
    :invalid => fail Rejection.bad_token
    :try_later => fail Rejection.try_again
  }
}
