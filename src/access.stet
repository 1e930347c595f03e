// Who may do what. Each team has its own list of tokens. Anyone with a token may read everything,
// and a route that writes takes its team's caller.
import error
import settings
import server/auth
import server/config
import server/http { SignedIn }
import server/verbs

// `role` is what the library knows a team by. It isn't a rank: no team includes another.
pub table Team | role: Int {
  actuaries    | 1
  sales        | 2
  finance      | 3
}

pub type Tokens { actuaries: config.Tokens, sales: config.Tokens, finance: config.Tokens }

pub fn Tokens.from_env() -> Tokens {
  actuaries = config.tokens_from_env("ACTUARY_TOKENS")
  sales = config.tokens_from_env("SALES_TOKENS")
  finance = config.tokens_from_env("FINANCE_TOKENS")
  if sales.overlaps(actuaries) or sales.overlaps(finance) {
    fail settings.invalid("SALES_TOKENS", "it shares a token with another team")
  }

  if finance.overlaps(actuaries) {
    fail settings.invalid("FINANCE_TOKENS", "it shares a token with another team")
  }

  Tokens { actuaries, sales, finance }
}

fn Tokens.of(self, team: Team) -> read config.Tokens {
  match team {
    :actuaries => @actuaries
    :sales => @sales
    :finance => @finance
  }
}

pub fn Tokens.sign_in(self, request: http.SignInRequest) -> auth.SignIn<Text> {
  for team in Team.all {
    proof = auth.verify_token(request.bearer(), @of(team)) else continue
    return auth.by_proof(proof, team.role)
  }

  :unknown
}

fn require_team(caller: SignedIn<Text>, team: Team) {
  if caller.role != team.role {
    fail error.forbidden("another team does that", code: "other_team")
  }
}

pub check Actuary { pub caller: SignedIn<Text> }

pub Actuary is verbs.Caller<Text> {
  checks = ["actuaries"]
  fn admit(take by: SignedIn<Text>, _given: (), edit _tx: verbs.NoDatabase) -> Actuary {
    require_team(by, :actuaries)
    Actuary { caller: by }
  }
}

pub check Seller { pub caller: SignedIn<Text> }

pub Seller is verbs.Caller<Text> {
  checks = ["sales"]
  fn admit(take by: SignedIn<Text>, _given: (), edit _tx: verbs.NoDatabase) -> Seller {
    require_team(by, :sales)
    Seller { caller: by }
  }
}

pub check Accountant { pub caller: SignedIn<Text> }

pub Accountant is verbs.Caller<Text> {
  checks = ["finance"]
  fn admit(take by: SignedIn<Text>, _given: (), edit _tx: verbs.NoDatabase) -> Accountant {
    require_team(by, :finance)
    Accountant { caller: by }
  }
}
