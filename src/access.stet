// Who may connect. A connection signs in with its first line, and keeps that role until it ends.
import net
import server/auth_throttle
import server/config
import ./rejection { Rejection }

// A shop's server only sends events, and an analyst only plans experiments and reads results.
// A shop has the name that its token was given.
pub type Role = shop(Text) | analyst

pub type Access { shops: config.Tokens, analysts: config.Tokens }

pub fn from_env() -> Access {
  shops = config.tokens_from_env("SHOP_TOKENS")
  analysts = config.tokens_from_env("ANALYST_TOKENS")
  if shops.overlaps(analysts) {
    fail config.exit_error(2, "SHOP_TOKENS and ANALYST_TOKENS can't share a token")
  }

  Access { shops, analysts }
}

pub fn Access.shop_names(self) -> List<Text> { @shops.names() }

pub fn Access.sign_in(self, socket: net.Conn, token: Str) -> Role {
  if owner_among(@shops, socket, token) is some(name) { return :shop(name) }
  if owner_among(@analysts, socket, token) is not none { return :analyst }
  fail Rejection.bad_token
}

fn owner_among(tokens: config.Tokens, socket: net.Conn, token: Str) -> Text? {
  match auth_throttle.verify_token_text(socket, token, tokens) {
    :valid(name) => name
    :invalid => none
    :try_later => fail Rejection.try_again
  }
}
