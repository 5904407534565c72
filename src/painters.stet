// The people who may paint, with their tokens and their paint.
import codec
import sha256
import server/store
import ./paint { Allowance, Amount, Ration }
import ./refusal { Refusal }

const max_name_size = 32
const token_random_bytes = 16

// Names have one spelling, so that a moderator can't mistake one painter for another.
pub type Name = Text where 1 <= it.size <= max_name_size and has_only_name_bytes(it)

fn has_only_name_bytes(text: Str) -> Bool {
  text.bytes.all(byte => byte is 'a'..='z' | '0'..='9' | '_' | '-')
}

type TokenHash = [u8; 32]

data Painter { token_hash: TokenHash, allowance: Allowance }
data PainterIndexes { token_hash: store.Index<TokenHash> }

PainterIndexes is store.Indexes<Name, Painter> {
  fn add_keys(edit self, _name: Name, painter: Painter) {
    @token_hash.add_unique(painter.token_hash)
  }
}

pub type Painters {
  by_name: store.Table<Name, Painter, store.InMemory, PainterIndexes> = store.Table(),
}

pub Painters is store.Tables

pub fn Painters.new() -> Painters { Painters {} }

// Shows that a caller gave a painter's token. Only `sign_in` makes one. A connection can outlive
// its token, so a badge is checked again at each use.
pub type Badge { pub readonly name: Name, token_hash: TokenHash }

pub spec fn Badge.is_for(self, token: Str) -> Bool { @token_hash == sha256.sha256(token) }

pub fn new_token() -> Text { codec.hex(Random.bytes(token_random_bytes)) }

pub fn Painters.enroll(edit self, name: Name, token: Str, ration: Ration, now: Moment) {
  claim @keeps_tokens(old self)
  claim @by_name.differs_only_at(old @by_name, name)
  claim if (old self).allowance_of(name) is none {
    succeeds and @allowance_of(name) == Allowance.full(ration, now) and @has_token(name, token)
  } else {
    fails :name_taken and identical(self, old self)
  }

  if @has(name) { fail Refusal.name_taken }
  allowance = Allowance.full(ration, now)
  @by_name.put(name, Painter { token_hash: sha256.sha256(token), allowance })
}

// The painter's earlier token stops working, and their paint is left alone.
pub fn Painters.replace_token(edit self, name: Name, token: Str) {
  claim @by_name.differs_only_at(old @by_name, name)
  claim @allowance_of(name) == (old self).allowance_of(name)
  claim if (old self).allowance_of(name) is none {
    fails :no_such_painter
  } else {
    succeeds and @has_token(name, token)
  }

  painter = @by_name.get(name) else fail Refusal.no_such_painter
  @by_name.put(name, Painter { ..painter, token_hash: sha256.sha256(token) })
}

pub fn Painters.has(self, name: Name) -> Bool { @by_name.has(name) }

pub fn Painters.sign_in(self, token: Str) -> Badge? {
  claim if result is some(badge) { badge.is_for(token) and @honors(badge) }

  token_hash = sha256.sha256(token)
  (name, _) = try @by_name.find(it => it.token_hash, token_hash)
  Badge { name, token_hash }
}

// Whether the badge was given for the token that its painter has now.
pub spec fn Painters.honors(self, badge: Badge) -> Bool {
  @by_name.row(badge.name) is some(painter) and painter.token_hash == badge.token_hash
}

// Whether this token works for the painter, and no other does.
spec fn Painters.has_token(self, name: Name, token: Str) -> Bool {
  every badge: Badge {
    if badge.name == name { @honors(badge) == badge.is_for(token) }
  }
}

// Whether every token that worked in `before` still does. Each method that edits the table claims
// this, apart from `replace_token`.
spec fn Painters.keeps_tokens(self, before: Painters) -> Bool {
  every badge: Badge {
    if before.honors(badge) { @honors(badge) }
  }
}

fn Painters.holder_of(self, badge: Badge) -> Painter {
  if @by_name.get(badge.name) is some(painter) and painter.token_hash == badge.token_hash {
    return painter
  }

  fail Refusal.bad_token
}

// Fails if the badge's token has been replaced.
pub fn Painters.check_badge(self, badge: Badge) { _ = @holder_of(badge) }

pub fn Painters.available_paint(self, badge: Badge, ration: Ration, now: Moment) -> Amount {
  claim if @honors(badge) {
    succeeds and result == @paint_of(badge.name, ration, now)
  } else {
    fails :bad_token
  }

  @holder_of(badge).allowance.available(ration, now)
}

pub spec fn Painters.allowance_of(self, name: Name) -> Allowance? { @by_name.row(name)?.allowance }

// Whether a painter's allowance is what was left of the one in `before` after they spent `cost`.
// The ration is a setting and isn't saved, so a claim in main.stet says which one it is.
pub spec fn Painters.has_charged(
  self,
  before: Painters,
  name: Name,
  cost: Size,
  now: Moment,
) -> Bool {
  before.allowance_of(name) is some(had)
    and @allowance_of(name) is some(left)
    and any ration: Ration { had.after_spending(cost, ration, now) == some(left) }
}

pub spec fn Painters.paint_of(self, name: Name, ration: Ration, now: Moment) -> Int {
  painter = @by_name.row(name) else return 0
  painter.allowance.available(ration, now)
}

// Takes `cost` from a painter's paint, and returns how much is left.
pub fn Painters.charge(edit self, badge: Badge, cost: Size, ration: Ration, now: Moment) -> Amount {
  spec had = (old self).paint_of(badge.name, ration, now)
  claim if not (old self).honors(badge) {
    fails :bad_token
  } else if cost > had {
    fails :no_paint
  } else {
    succeeds and result == had - cost and @paint_of(badge.name, ration, now) == result
  }

  claim @keeps_tokens(old self)
  claim @by_name.differs_only_at(old @by_name, badge.name)

  // What's saved is the allowance that `after_spending` vouches for.
  claim if succeeds and (old @by_name).row(badge.name) is some(before) {
    @by_name.row(badge.name)?.allowance == before.allowance.after_spending(cost, ration, now)
  }

  claim if succeeds { @has_charged(old self, badge.name, cost, now) }

  painter = @holder_of(badge)
  allowance = painter.allowance.after_spending(cost, ration, now) else fail Refusal.no_paint
  @by_name.put(badge.name, Painter { ..painter, allowance })
  allowance.units
}
