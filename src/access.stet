// Who is calling, and what they may do.
import json
import net
import settings
import server/auth_throttle
import server/config
import ./protocol { Command, SignIn }
import ./rejection { Rejection }
import ./shop { LatheName, Name }

pub type Caller = planner | terminal(LatheName)

pub type Tokens { planners: config.Tokens, terminals: config.Tokens }

pub fn Tokens.from_env() -> Tokens {
  planners = read_tokens("PLANNER_TOKENS", token => :planner(token))
  terminals = read_tokens("LATHE_TOKENS", token => :terminal(token))
  if planners.overlaps(terminals) {
    fail config.exit_error(2, "a token is in both PLANNER_TOKENS and LATHE_TOKENS")
  }

  if terminals.names().any(owner => lathe_name(owner) is none) {
    fail config.exit_error(2, "a name in LATHE_TOKENS isn't a valid name for a lathe")
  }

  Tokens { planners, terminals }
}

// Reads one list, and fails if any of its tokens could never sign in.
fn read_tokens(list: Literal, sign_in_with: fn(Str) -> SignIn) -> config.Tokens {
  tokens = config.tokens_from_env(list)
  setting = settings.secret(list) else panic("its tokens have just been read")
  if not tokens_in(setting.expose()).all(token => sign_in_with(token).can_be_sent()) {
    fail config.invalid(
      list,
      "each token has to be one word, and fit in a sign-in line of {protocol.max_line_size} bytes",
    )
  }

  tokens
}

// A `config.Tokens` only keeps hashes, so this finds the tokens in a setting that it has accepted.
// That's either a JSON object from tokens to names, or name:token pairs.
fn tokens_in(setting: Str) -> List<Text> {
  if setting.trim_start().starts_with("\{") {
    owners = json.try_decode<Map<Text, Text>>(setting) else panic("it has been read as JSON")
    return owners.keys()
  }

  setting.split(',').map(pair => copy (pair.cut(':').1 else panic("each pair has a token")))
}

fn lathe_name(owner: Str) -> LatheName? { Name.of(owner.upper_ascii()) }

pub fn Tokens.sign_in(self, socket: net.Conn, line: [u8]) -> Caller {
  match protocol.parse_sign_in(line) {
    :planner(token) => {
      _ = owner_of(socket, token, @planners)
      :planner
    }
    :terminal(token) => {
      owner = owner_of(socket, token, @terminals)
      :terminal(lathe_name(owner) else panic("the names were checked at startup"))
    }
  }
}

fn owner_of(socket: net.Conn, token: Str, tokens: config.Tokens) -> Text {
  match auth_throttle.verify_token_text(socket, token, tokens) {
    :valid(owner) => owner
    :invalid => fail Rejection.bad_token
    :try_later => fail Rejection.try_later
  }
}

// Anyone who has signed in may make a query.
pub fn Caller.may_run(self, command: Command) -> Bool {
  match command {
    :set_lathe(_, _) | :retire(_) | :share(_) | :unshare(_) | :add(_, _, _) | :cancel(_) =>
      self is :planner
    :hold(_, _) | :lift_hold(_) | :lift_decline(_, _) | :rush(_) | :unrush(_) => self is :planner
    :next(_) => self is :terminal(_)
    :decline(_, _, _) if self is :planner => false
    :confirm(_, which) | :hand_back(_, which) | :decline(_, _, which) => which.lathe == @lathe()
  }
}

pub fn Caller.lathe(self) -> LatheName? {
  if self is :terminal(name) { name } else { none }
}
