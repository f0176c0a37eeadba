// The leaders' list of accounts. For anyone else the query is refused, and they get the error page.
import icons { Icon }
import extra/data_table
import widgets/dialog
import widgets/menus
import widgets/toasts
import ../../src/account { UserName }
import ../../src/people { Person }
import ../../src/roles { Role }
import ./layout { Field, Shell }
import ./membership { is_at_the_door, is_shut_out, is_waiting, membership_of }
import ./second_taps { second_tap_guard }

view PeopleScreen() at "/people" in Shell {
  live everyone = await Server.people.list()
  live guard = second_tap_guard()
  var namesake_id: Text? = none
  live namesake = @everyone.first_where(it => it.id == @namesake_id and is_at_the_door(it))

  // The dialog closes once they're in, whoever did that, and mustn't open again if they're removed.
  task forget_namesake {
    run while @namesake is none

    @namesake_id = none
  }

  fn try_to_admit(person: Person) {
    await @guard.once(() => await admit(person, none)) catch error {
      if error.code != "name_taken" { fail error }
      @namesake_id = person.id
    }
  }

  fn turn_away(person: Person) {
    await @guard.once(() => await Server.people.turn_away(person.id))
    toasts.show("{person.name} was turned away.")
  }

  <title>"Accounts"</title>
  <header>
    <hgroup>
      <h1>"Accounts"</h1>
      <p>"Send dancers this site's address, and let them in here once they've signed up."</p>
    </hgroup>
  </header>
  <WaitingList
    everyone={@everyone}
    on.admit={await try_to_admit(value)}
    on.turn_away={await turn_away(value)}
  />
  <PeopleTable
    everyone={@everyone.filter(person => not is_waiting(person))}
    on.admit={await try_to_admit(value)}
  />
  <InviteForm/>
  if @namesake is some(person) {
    <NamesakeDialog key={person.id} person={person} guard={@guard} on.close={@namesake_id = none}/>
  }
}

fn admit(person: Person, new_name: UserName?) {
  if is_shut_out(person) {
    await Server.people.set_disabled(person.id, false, new_name)
  } else {
    await Server.people.let_in(person.id, new_name)
    toasts.show("{new_name else person.name} was let in.", kind: :success)
  }
}

view NamesakeDialog(person: Person, guard: second_tap_guard, on.close) {
  fn admit_as(name: UserName) { await guard.once(() => await admit(person, name)) }

  <dialog.Dialog aria-label="That name is taken" on.close={on.close()}>
    <form on.submit={await admit_as(form)}>
      <h2>"That name is taken"</h2>
      <p>
        "Someone in the crew is already called {person.name}. What should the crew call {person.email}?"
      </p>
      <Field label="Another name" name="name" required autocomplete="off" autofocus/>
      <footer>
        <button type="button" on.click={on.close()}>"Cancel"</button>
        <button class="primary">
          if is_shut_out(person) { "Bring back" } else { "Let in" }
        </button>
      </footer>
    </form>
  </dialog.Dialog>
}

// A row keeps its place for as long as the screen is open, whoever decides about it, so that nobody
// else's buttons move under a finger.
view WaitingList(everyone: List<Person>, on.admit: Person, on.turn_away: Person) {
  var drawn_ids = List<Text>()
  live arrivals = everyone.filter(person => is_waiting(person) and not @drawn_ids.has(person.id))
  live rows = @drawn_ids.filter_map(id => everyone.first_where(it => it.id == id)) + @arrivals

  task keep_places {
    restart on @arrivals

    @drawn_ids += @arrivals.map(it => it.id)
  }

  if @rows.is_empty() { return }
  <div class="card stack">
    <h2>
      if @rows.any(is_waiting) { "Waiting to be let in" } else { "Nobody is waiting" }
    </h2>
    <ul class="list">
      for person in @rows {
        <NewcomerRow
          person={person}
          on.admit={await on.admit(person)}
          on.turn_away={await on.turn_away(person)}
        />
      }
    </ul>
  </div>
}

view NewcomerRow(person: Person, on.admit, on.turn_away) {
  <li>
    <div class="newcomer">{person.name}<small>{person.email}</small></div>
    <div class="decision" class.decided={not is_waiting(person)}>
      <button class="ghost" aria-label="Turn {person.name} away" on.click={await on.turn_away()}>
        "Turn away"
      </button>
      <button class="primary" aria-label="Let {person.name} in" on.click={await on.admit()}>
        "Let in"
      </button>
      match membership_of(person) {
        :waiting => {}
        :in_crew => <span class="badge success">"In the crew"</span>
        :turned_away => <span class="badge">"Turned away"</span>
        :removed => <span class="badge">"Removed"</span>
      }
    </div>
  </li>
}

view PeopleTable(everyone: List<Person>, on.admit: Person) {
  live columns = [
    data_table.column("name", "Name"),
    data_table.column("email", "Email"),
    data_table.column("role", "Role"),
    data_table.actions_column("Actions"),
  ]
  live table = data_table.table(everyone, person => person.id, @columns, default_sort: "name")

  <data_table.Table table={@table} label="Accounts">
    view cell(person, field) {
      match field {
        "role" => <RoleBadges person={person}/>
        "actions" => if person.may_change {
          <PersonMenu person={person} on.admit={await on.admit(person)}/>
        }
        else => "{@table.cell_text(person, field)}"
      }
    }
  </data_table.Table>
  if @table.page_count > 1 { <data_table.Footer table={@table}/> }
}

view RoleBadges(person: Person) {
  <span class="row">
    if is_shut_out(person) {
      <span class="badge danger">"Removed"</span>
    } else if person.role is :leader {
      <span class="badge primary">"Leader"</span>
    } else {
      <span class="badge">"Dancer"</span>
    }
    if person.is_invited { <span class="badge warning">"Invited"</span> }
  </span>
}

view PersonMenu(person: Person, on.admit) {
  action remove() {
    skip if running

    detail = "They'll be signed out, and their yes will stop counting for the coming gigs."
    if await dialog.confirm(
      "Remove {person.name}?",
      detail,
      accept: "Remove",
      is_destructive: true,
    ) {
      await Server.people.set_disabled(person.id, true)
    }
  }

  <menus.Menu class="ghost icon" aria-label="Change {person.name}">
    view label() { <Icon name={icons.ellipsis}/> }
    if is_shut_out(person) {
      <menus.MenuItem on.click={await on.admit()}>"Bring back"</menus.MenuItem>
    } else {
      other_role = if person.role is :leader { Role.dancer } else { Role.leader }
      <menus.MenuItem on.click={Server.people.set_role(person.id, other_role)}>
        "Make a {other_role.name}"
      </menus.MenuItem>
      <menus.MenuItem on.click={remove()}>"Remove from the crew"</menus.MenuItem>
    }
    if person.is_invited {
      <menus.MenuItem on.click={Server.people.withdraw(person.id)}>
        "Take back the invitation"
      </menus.MenuItem>
    }
  </menus.Menu>
}

view InviteForm() {
  <section>
    <hgroup>
      <h2>"Invite someone by email"</h2>
      <p>"They're in the crew at once, so you can give them parts before they've signed in."</p>
    </hgroup>
    <form
      on.submit={
        await Server.people.invite(form)
        form.reset()
      }
    >
      <div class="columns">
        <Field label="Their name" name="name" required autocomplete="off"/>
        <Field label="Their email" name="email" type="email" required autocomplete="off"/>
        <label>
          "Their role"
          <select name="role">
            <option value="dancer">"Dancer"</option>
            <option value="leader">"Leader"</option>
          </select>
        </label>
      </div>
      <p class="muted">"A leader can demote or remove any other, including you."</p>
      <footer><button>"Invite"</button></footer>
    </form>
  </section>
}
