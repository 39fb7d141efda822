// Who may do what. A server is one co-op, whose people all see the same plan.
import error
import json { Json }
import server/saved_state { Tx }
import server/verbs { HasRole }

// Each role may do all that those before it may. Anyone can join, so a newcomer may do nothing.
// A rank is what's saved with an account.
pub table Role | rank: Int {
  newcomer     | 0
  stocker      | 1
  volunteer    | 2
  coordinator  | 3
}

pub Role is Json

// A handler takes one of these first, to say which rank its caller needs.
pub type Stocker = HasRole<Text, 1>
pub type Volunteer = HasRole<Text, 2>
pub type Coordinator = HasRole<Text, 3>

// A proof about a change can't see its route's caller. So a change that only a coordinator may make
// begins with this, even if its handler takes a Coordinator too.
pub fn check_coordinator(tx: Tx) {
  if tx.role < Role.coordinator.rank { fail error.forbidden() }
}

pub fn Role.of_rank(rank: Int) -> Role {
  Role.all.first_where(role => role.rank == rank) else panic("an account only gets a Role's rank")
}
