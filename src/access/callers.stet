// The kinds of caller. A handler's first parameter is one, and says who may call it.
part of access

// In order of rank, since the library knows a role by its number.
pub type Role = center | examiner | board
pub Role is Json
pub Role is Row

// Who signed in. An account's token is named by its hash.
pub type Identity = admin | account(id: Int, token_hash: [u8; 32])

// The first migration adds this account, which is the board's.
pub const admin_id = 1

fn Identity.account_id(self) -> Int {
  if self is :account(id, _) { id } else { admin_id }
}

// What a handler's first parameter is.
pub trait Caller: verbs.Caller<Identity> { identity(self) -> Identity }

// Someone of any role, whose token is still good.
pub check User { who: Identity, role: Int }

pub User is Caller {
  fn identity(self) -> Identity { @who }
}

pub User is verbs.Caller<Identity> {
  checks = ["token"]
  fn admit(take by: SignedIn<Identity>, _given: (), edit tx: Tx) -> User { let_in(edit tx, by) }
}

// A test center, and nobody of a higher rank, since a sheet belongs to the center that sent it.
pub check Center { who: Identity, pub id: Int }

pub Center is Caller {
  fn identity(self) -> Identity { @who }
}

pub Center is verbs.Caller<Identity> {
  checks = ["token", "center"]
  fn admit(take by: SignedIn<Identity>, _given: (), edit tx: Tx) -> Center {
    user = let_in(edit tx, by)
    if user.role != Int(Role.center) { fail error.forbidden("only a test center uploads sheets") }
    Center { who: user.who, id: user.who.account_id() }
  }
}

// An examiner, or a member of the board.
pub check Examiner { who: Identity }

pub Examiner is Caller {
  fn identity(self) -> Identity { @who }
}

pub Examiner is verbs.Caller<Identity> {
  checks = ["token", "examiner"]
  role = Int(Role.examiner)
  fn admit(take by: SignedIn<Identity>, _given: (), edit tx: Tx) -> Examiner {
    Examiner { who: let_in(edit tx, by).who }
  }
}

pub check Board { who: Identity }

pub Board is Caller {
  fn identity(self) -> Identity { @who }
}

pub Board is verbs.Caller<Identity> {
  checks = ["token", "board"]
  role = Int(Role.board)
  fn admit(take by: SignedIn<Identity>, _given: (), edit tx: Tx) -> Board {
    Board { who: let_in(edit tx, by).who }
  }
}
