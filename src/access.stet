// Who may see and do what. Whatever isn't the viewer's gets 404, as if it didn't exist.
import server/http
import ./accounts

// Who is asking.
pub check Viewer { pub readonly id: Text, pub readonly is_teacher: Bool }

pub fn viewer_for(caller: http.SignedIn<Text>) -> Viewer {
  Viewer { id: caller.id, is_teacher: caller.role >= accounts.teacher_role }
}
