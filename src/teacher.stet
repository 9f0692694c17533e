// The teacher's account, which follows the settings TEACHER_NAME and TEACHER_PASSWORD.
//
// A new password is hashed twice. The library hashes it for logging in, and doesn't show that hash.
// So we keep our own in `teacher_passwords`, by which the next start tells whether it has changed.
import settings
import server/account
import server/members
import server/rules
import ./accounts { teacher_role }
import ./state { database }

// Adds the teacher whom the settings name, or replaces their password if it has changed. Call this
// before serving. It fails, and saves nothing, if a new password isn't acceptable.
pub fn apply_settings() {
  name = settings.text("TEACHER_NAME") else return
  match database.members().by_name(name) {
    some(member) if member.role >= teacher_role => update_password(member.id)
    else => add_teacher()
  }
}

// If the name is a student's, the library adds nobody, and leaves their account alone.
fn add_teacher() {
  // This is what stops the start. Once there are members, the library only logs a bad password.
  hash = check_and_hash_password()
  members.add_admin_from_env_with(
    "TEACHER_NAME",
    "TEACHER_PASSWORD",
    database,
    teacher_role,
    (draft, teacher) => draft.state.teacher_passwords.put(teacher.id, hash),
  )
}

// Setting a password ends the teacher's sessions, so one that hasn't changed is left alone.
fn update_password(teacher: Str) {
  hash = match database.state().teacher_passwords.get(teacher) {
    some(last) => check_and_hash_if_changed(last) else return
    none => check_and_hash_password()  // An earlier release kept no hash to compare with.
  }

  secret = settings.secret("TEACHER_PASSWORD") else panic("the password was just hashed")
  password = members.hash_password(secret.expose(), database)
  database.change(rules.no_caller(), (state, tx) => {
    // There's no caller whose role could allow this. `allowed_by_app` covers every account, but
    // it's safe here: only whoever starts the server chooses the settings, and the id is a
    // teacher's.
    members.set_password(edit tx, teacher, password, members.allowed_by_app(), database)
    state.teacher_passwords.put(teacher, hash)
  })
}

// Both of these fail, and say why, if TEACHER_PASSWORD is missing or isn't acceptable.
fn check_and_hash_password() -> Text {
  account.hash_env_password("TEACHER_PASSWORD", account.PasswordRules {})
}

fn check_and_hash_if_changed(last_hash: Str) -> Text? {
  account.hash_env_password_if_changed("TEACHER_PASSWORD", account.PasswordRules {}, last_hash)
}
