// Joining, logging in and out, and giving people roles.
import error
import json { Json }
import server/account
import server/http { Anyone, NoLimit, Request, Response, SignedIn, Staff }
import server/members
import server/saved_state { Tx }
import server/verbs { Verbs }
import ./access { Role }
import ./paging { Paging }
import ./room
import ./state { database }

pub fn add_routes(edit router: http.Router<Text>) {
  router.write("POST /logout", log_out)
  router.read("GET /members", list_members)
  router.write("PUT /members/:id/role", set_role)

  // These hash a password, so they get a longer time limit.
  router.with(members.slow, group => {
    group.write("POST /join", join)
    group.write("POST /login", log_in)
    group.write("POST /password", change_password)
  })
}

// server/members limits the rate of these two itself.
fn join(_: Anyone<NoLimit>, request: Request) -> Response {
  if room.uses_over_half_of_memory() { fail room.full() }
  members.sign_up_by_name(request, database)
}

fn log_in(_: Anyone<NoLimit>, request: Request) -> Response {
  members.log_in_by_name(request, database)
}

fn log_out(caller: SignedIn<Text>, request: Request) -> Response {
  members.log_out(request, caller, database)
}

data NewPassword is Json { old_password: account.Password, new_password: account.Password }

fn change_password(caller: SignedIn<Text>, request: Request, body: NewPassword) -> Response {
  members.new_password(
    request,
    caller,
    body.old_password,
    body.new_password,
    database,
    (_, member) => member.to_response(),
  )
}

data ListedMember { id: Text, name: Text, role: Role, head: Bool }

data MemberList { members: List<ListedMember>, next: Text? }
MemberList is Json { writes_null = true }

fn list_members(_: Staff<Text>, paging: Paging) -> MemberList {
  page = database.members().list(paging.from, paging.limit)
  views = page.items.map(member => ListedMember {
    id: member.id,
    name: member.name,
    role: access.role_at(member.role),
    head: access.head_admin().id == member.id,
  })

  MemberList { members: views, next: page.next }
}

data NewRole is Json { role: Role }
data MemberView is Json { id: Text, name: Text, role: Role }

pub fn set_role(caller: Staff<Text>, request: Request, id: Str, body: NewRole) -> Response {
  database.write(request, caller, (_, tx) => {
    member = error.found(tx.members.get(id))
    give_role(edit tx, caller, id, body.role)
    if body.role.level < member.role { tx.withhold_stored_responses(id) }
    http.json_of(200, MemberView { id, name: member.name, role: body.role })
  })
}

pub fn give_role(edit tx: Tx, caller: Staff<Text>, id: Str, role: Role) {
  // Only the head admin changes an admin's role.
  claim before members.set_role(_, changed, _, _, _) {
    if (old tx).members.get(changed)?.role == Role.admin.level {
      any access.head_admin() returned head { head.id == (old tx).user_id }
    }
  }

  // Nobody changes the head admin's, so a trust can't lose them to a request.
  claim before members.set_role(_, changed, _, _, _) {
    any access.head_admin() returned head { head.id != changed }
  }

  head = access.head_admin()
  is_admin = tx.members.get(id)?.role == Role.admin.level
  if head.id == id or (is_admin and head.id != tx.user_id) {
    fail error.new(403, code: "outranked")
  }

  // `as_staff` covers only those below the caller, and no role above the caller's own.
  permission = if is_admin { members.allowed_by_app() } else { members.as_staff(caller) }
  members.set_role(edit tx, id, role.level, permission, database)
}
