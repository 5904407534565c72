// Who a caller is signed in as. A request that needs a role takes its `Badge` or `Moderator`, which
// only signing in can make.
import net
import server/auth_throttle
import server/config
import ./painters { Badge }
import ./refusal { Refusal }
import ./state { database }

pub type Moderator { pub readonly name: Text }
pub type Role = visitor | painter(Badge) | moderator(Moderator)

pub fn role_of(token: Str, socket: net.Conn, moderators: config.Tokens) -> Role {
  claim if succeeds and result is :painter(badge) { badge.is_for(token) }
  claim if succeeds and result is :moderator(_) {
    any auth_throttle.verify_token_text(_, given, _) returned outcome {
      given == token and outcome is :valid(_)
    }
  }

  if database.state().painters.sign_in(token) is some(badge) { return :painter(badge) }
  match auth_throttle.verify_token_text(socket, token, moderators) {
    :valid(name) => :moderator(Moderator { name })
    :invalid => fail Refusal.bad_token
    :try_later => fail Refusal.try_later
  }
}

pub fn Role.as_painter(self) -> Badge {
  :painter(badge) = self else fail Refusal.forbidden
  badge
}

pub fn Role.as_moderator(self) -> Moderator {
  :moderator(moderator) = self else fail Refusal.forbidden
  moderator
}
