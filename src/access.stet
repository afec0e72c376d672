// Who is calling. The company's app acts for its customers, and may use the routes that take a
// `SignedIn`. Managers may also use those that take a `Staff`.
import server/auth
import server/config
import server/http

const app_role = 0
pub const manager_role = 1

pub type Callers { managers: config.Tokens, apps: config.Tokens }

pub fn Callers.from_settings() -> Callers {
  Callers {
    managers: config.tokens_from_env("MANAGER_TOKENS"),
    apps: config.tokens_from_env("APP_TOKENS"),
  }
}

pub fn Callers.sign_in(self, request: http.SignInRequest) -> auth.SignIn<Text> {
  // The app comes first, so that a token that's in both lists gets the lesser role.
  if auth.verify_token(request.bearer(), @apps) is some(app) { return auth.by_proof(app, app_role) }
  auth.by_proof(auth.verify_token(request.bearer(), @managers), manager_role)
}
