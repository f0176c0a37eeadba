// Where a person stands with the crew. The screens ask this, and don't read it from the account.
import ../../src/people { Person }
import ../../src/roles { Role }

pub type Membership = waiting | in_crew | turned_away | removed

pub fn membership_of(person: Person) -> Membership { for_account(person.role, person.is_disabled) }

table for_account(role: Role, is_disabled: Bool) -> Membership {
  :waiting | false => :waiting
  :waiting | true  => :turned_away
  _        | false => :in_crew
  _        | true  => :removed
}

pub fn is_waiting(person: Person) -> Bool { membership_of(person) is :waiting }

// Whether they can't sign in until they're brought back.
pub fn is_shut_out(person: Person) -> Bool { membership_of(person) is :turned_away | :removed }

// Whether "Let in" or "Bring back" would put them in the crew. Someone who was turned away only
// goes back to waiting.
pub fn is_at_the_door(person: Person) -> Bool { membership_of(person) is :waiting | :removed }
