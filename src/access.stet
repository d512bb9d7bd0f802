// Who is calling, and what they may do.
import net
import server/auth_throttle
import server/config
import ./protocol { Command }
import ./rejection { Rejection }
import ./shop { LatheName, Name }

pub type Caller = planner | terminal(LatheName)

pub type Tokens { planners: config.Tokens, terminals: config.Tokens }

pub fn Tokens.from_env() -> Tokens {
  planners = config.tokens_from_env("PLANNER_TOKENS")
  terminals = config.tokens_from_env("LATHE_TOKENS")
  if planners.overlaps(terminals) {
    fail config.exit_error(2, "a token is in both PLANNER_TOKENS and LATHE_TOKENS")
  }

  if terminals.names().any(owner => lathe_name(owner) is none) {
    fail config.exit_error(2, "a name in LATHE_TOKENS isn't a valid name for a lathe")
  }

  Tokens { planners, terminals }
}

fn lathe_name(owner: Str) -> LatheName? { Name.of(owner.upper_ascii()) }

pub fn Tokens.sign_in(self, socket: net.Conn, line: [u8]) -> Caller {
  match protocol.parse_sign_in(line) {
    :planner(token) => {
      _ = owner_of(socket, token, @planners)
      :planner
    }
    :terminal(token) => {
      owner = owner_of(socket, token, @terminals)
      :terminal(lathe_name(owner) else panic("the names were checked at startup"))
    }
  }
}

fn owner_of(socket: net.Conn, token: Str, tokens: config.Tokens) -> Text {
  match auth_throttle.verify_token_text(socket, token, tokens) {
    :valid(owner) => owner
    :invalid => fail Rejection.bad_token
    :try_later => fail Rejection.try_later
  }
}

// Anyone who has signed in may make a query.
pub fn Caller.may_run(self, command: Command) -> Bool {
  match command {
    :set_lathe(_, _) | :retire(_) | :share(_) | :unshare(_) | :add(_, _, _) | :cancel(_) =>
      self is :planner
    :next(_) => self is :terminal(_)
    :confirm(_, which) | :hand_back(_, which) => match which {
      :numbered(_) => self is :planner
      :on_lathe(lathe) => self == :terminal(lathe)
    }
  }
}

pub fn Caller.lathe(self) -> LatheName? {
  if self is :terminal(name) { name } else { none }
}
