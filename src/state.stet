// What the server saves. rules.stet has the rules that every change follows.
part rules

import server/members
import server/saved_state
import server/store
import ../share/color { Color }
import ./roles { Role }

// A form shows the message that follows each `where`.
pub type UserName = Text
  where not it.is_blank() and it.char_count() <= 100, "Enter a name of up to 100 characters."

pub type Shade = Text
  where not it.is_blank() and it.char_count() <= 40, "Name the shade, in up to 40 characters."

// Fabric that was colored in one bath. Two lots may have the same shade, and still don't match.
pub data Lot { shade: Shade, color: Color, is_closed: Bool = false }

pub type State {
  // By user id. Show these to others, and not email addresses.
  pub names: store.Table<Text, UserName> = store.Table(),
  pub lots: store.Table<Text, Lot> = store.Table(),  // by code
}

pub State is store.Tables

pub const database = saved_state.Database<State>.new()

// Users sign in with an email address that they've shown is theirs. Their session is in a cookie.
pub const store_options: saved_state.Options = saved_state.Options {
  members: members.Options {
    token_transport: :cookie,
    names: :confirmed_emails,
    top_role: Role.admin.rank(),  // so that an admin who leaves can be removed by another
  },
}
