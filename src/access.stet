// Who may do what.
import server/config
import ./rejection { Rejection }
import ./timesheet { BranchName }

// The token with this name is the payroll office's. Every other token's name is a branch's.
const payroll_name = "payroll"

pub type Caller = payroll | branch(BranchName)

pub type Accounts { pub readonly tokens: config.Tokens, pub readonly branches: List<BranchName> }

pub fn Accounts.from_env() -> Accounts {
  tokens = config.tokens_from_env("TOKENS")
  if not tokens.has(payroll_name) { fail config.exit_error(2, "TOKENS has no token for payroll") }

  var branches = List<BranchName>()
  for name in tokens.names() {
    if name == payroll_name { continue }
    branch = BranchName.of(name)
      else fail config.exit_error(2, "a name in TOKENS isn't 1 to 32 of a-z, 0-9 and -")
    branches.push(branch)
  }

  Accounts { tokens, branches }
}

// Returns the caller whose token has this name.
pub fn Accounts.caller(self, name: Str) -> Caller {
  if name == payroll_name { return :payroll }
  :branch(BranchName.of(name) else panic("the names were checked at startup"))
}

pub fn Caller.token_name(self) -> Str {
  if self is :branch(name) { name } else { payroll_name }
}

pub fn Caller.check_is_payroll(self) {
  if self is not :payroll { fail Rejection.forbidden }
}

// Returns the branch whose file the caller may change. A request can't name another.
pub fn Caller.own_branch(self) -> BranchName {
  :branch(name) = self else fail Rejection.forbidden
  name
}

pub fn Caller.may_read(self, branch: BranchName) -> Bool {
  claim result == (self is :payroll or self == :branch(branch))

  if self is :branch(own) { own == branch } else { true }
}

pub fn Caller.check_may_read(self, branch: BranchName) {
  claim succeeds == (self is :payroll or self == :branch(branch))

  if not @may_read(branch) { fail Rejection.forbidden }
}
