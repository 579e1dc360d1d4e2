// Who may do what. A server belongs to one land trust, and each role includes those before it.
import json { Json }
import settings
import server/members { Member }
import server/saved_state { Tx }
import server/verbs

const steward_level = 1

// Anyone may join, and sees nothing while they're waiting. The store keeps each member's level, so
// don't renumber these.
pub table Role | level: Int {
  waiting      | 0
  steward      | 1
  staff        | 2
  admin        | 3
}

pub Role is Json

pub fn role_at(level: Int) -> Role {
  Role.all.first_where(role => role.level == level) else panic("only a Role's level is ever saved")
}

// A caller who has been let in, as a steward or anything above.
pub type Steward = verbs.HasRole<Text, steward_level>

pub fn caller_name(tx: Tx) -> Text {
  tx.members.get(tx.user_id)?.name else panic("a signed-in caller is a member")
}

// The admin who may change other admins' roles, if there is one. Whoever runs the server chooses
// them at each start. It isn't saved and can't be edited, so no request can make anyone head admin.
pub type HeadAdmin { pub readonly id: Text? }

// `named` is the member whom ADMIN_NAME names, as they are once the server has started.
pub fn HeadAdmin.new(named: Member?) -> HeadAdmin {
  claim match named {
    some(member) if member.role == Role.admin.level => result.id == member.id
    else => result.id is none
  }

  HeadAdmin { id: if named?.role == Role.admin.level { named?.id } else { none } }
}

pub fn head_admin() -> Frozen<HeadAdmin> { settings.Given<HeadAdmin>.get() }
