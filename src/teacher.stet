// The teacher's account, which follows the settings TEACHER_NAME and TEACHER_PASSWORD.
import settings
import server/account
import server/members
import server/rules
import ./accounts { teacher_role }
import ./state { database }

// Adds the teacher whom the settings name, or replaces their password if it has changed. Call this
// before serving. It fails, and saves nothing, if a new password isn't acceptable.
pub fn apply_settings() {
  name = settings.text("TEACHER_NAME") else return
  hash = hash_if_new(name) else return
  members.add_admin_from_env("TEACHER_NAME", "TEACHER_PASSWORD", database, teacher_role)
  id = teacher_id(name) else return

  secret = settings.secret("TEACHER_PASSWORD") else panic("the password was just hashed")
  password = members.hash_password(secret.expose(), database)
  database.change(rules.no_caller(), (state, tx) => {
    members.set_password(edit tx, id, password, members.allowed_by_app(), database)
    state.teacher_passwords.put(id, hash)
  })
}

// None for a student's name, so that the settings never change their account.
fn teacher_id(name: Str) -> Text? {
  member = try database.members().by_name(name)
  if member.role >= teacher_role { member.id } else { none }
}

// A hash of TEACHER_PASSWORD, or none if this teacher is known to have that password already.
fn hash_if_new(name: Str) -> Text? {
  if teacher_id(name) is some(id) and database.state().teacher_passwords.get(id) is some(last) {
    account.hash_env_password_if_changed("TEACHER_PASSWORD", account.PasswordRules {}, last)
  } else {
    account.hash_env_password("TEACHER_PASSWORD", account.PasswordRules {})
  }
}
