// The dispatcher that the settings name, who is added or given a new password as the server starts.
import settings { Secret }
import system
import server/members
import server/rules
import ./state { database, dispatcher_role }

// What DISPATCHER_RESET asks for.
pub type Reset { name: system.Setting, password: Secret }

pub fn reset_from_settings() -> Reset? {
  switch = try settings.text("DISPATCHER_RESET")
  if switch != "yes" {
    fail settings.invalid("DISPATCHER_RESET", "it has to be yes, or not set")
  }

  name =
    settings.text("DISPATCHER_NAME") else fail settings.invalid("DISPATCHER_NAME", "it isn't set")
  password = settings.secret("DISPATCHER_PASSWORD")
    else fail settings.invalid("DISPATCHER_PASSWORD", "it isn't set")
  Reset { name, password }
}

// This leaves a dispatcher who's already there as they are.
pub fn add_if_new() {
  members.add_admin_from_env("DISPATCHER_NAME", "DISPATCHER_PASSWORD", database, dispatcher_role)
}

// Either it succeeds, and only the new password works, or it changes no account.
pub fn Reset.carry_out(self) {
  password = members.hash_password(@password.expose(), database) catch e {
    if e.status != 400 { fail e }
    fail settings.invalid("DISPATCHER_PASSWORD", e.reason)
  }

  if database.members().by_name(@name) is none {
    add_if_new() catch e { fail settings.invalid("DISPATCHER_NAME", e.reason) }
  }

  // Once there are other accounts, a name that can't be added is only logged.
  member = database.members().by_name(@name)
    else fail settings.invalid("DISPATCHER_NAME", "no dispatcher can be added with that name")
  if member.role < dispatcher_role { fail settings.invalid("DISPATCHER_NAME", "it's a crew's") }

  database.change(rules.no_caller(), (_, tx) => {
    tx.allow_when_full()

    // Whoever sets the server's settings could add a dispatcher anyway.
    members.set_password(edit tx, member.id, password, members.allowed_by_app(), database)
  })

  Log.line("reset the password of dispatcher {member.id}, so remove DISPATCHER_RESET")
}
