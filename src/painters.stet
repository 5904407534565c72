// The people who may paint, and the tokens that they sign in with.
import codec
import sha256
import server/store

const max_name_size = 32
const token_random_bytes = 16

// Names have one spelling, so that a moderator can't mistake one painter for another.
pub type Name = Text where 1 <= it.size <= max_name_size and has_only_name_bytes(it)

fn has_only_name_bytes(text: Str) -> Bool {
  text.bytes.all(byte => byte is 'a'..='z' | '0'..='9' | '_' | '-')
}

type TokenHash = [u8; 32]

data Painter { token_hash: TokenHash }
data PainterIndexes { token_hash: store.Index<TokenHash> }

PainterIndexes is store.Indexes<Name, Painter> {
  fn add_keys(edit self, _name: Name, painter: Painter) {
    @token_hash.add_unique(painter.token_hash)
  }
}

pub type Painters {
  by_name: store.Table<Name, Painter, store.InMemory, PainterIndexes> = store.Table(),
}

pub Painters is store.Tables

pub fn Painters.new() -> Painters { Painters {} }

// Shows that a caller gave a painter's token. Only `sign_in` makes one.
pub type Badge { pub readonly name: Name }

pub fn new_token() -> Text { codec.hex(Random.bytes(token_random_bytes)) }

// Adds a painter, or replaces the token of one who is already enrolled.
pub fn Painters.enroll(edit self, name: Name, token: Str) {
  @by_name.put(name, Painter { token_hash: sha256.sha256(token) })
}

pub fn Painters.sign_in(self, token: Str) -> Badge? {
  (name, _) = try @by_name.find(it => it.token_hash, sha256.sha256(token))
  Badge { name }
}
