// Who may do what. Everyone with a token may read the whole sheet.
import settings
import server/auth
import server/config { Tokens }
import server/http
import server/verbs

// Each role may do all that the lower ones may.
pub const quality_role = 0
pub const station_role = 1
pub const supervisor_role = 2

pub type Reader = http.SignedIn<Text>
pub type Recorder = verbs.HasRole<Text, station_role>

pub type Roster { quality: Tokens, stations: Tokens, supervisors: Tokens }

pub fn read_roster() -> Roster {
  quality = config.tokens_from_env("QUALITY_TOKENS")
  stations = config.tokens_from_env("STATION_TOKENS")
  supervisors = config.tokens_from_env("SUPERVISOR_TOKENS")
  if supervisors.overlaps(stations) or supervisors.overlaps(quality) {
    fail settings.invalid("SUPERVISOR_TOKENS", "shares a token with another role")
  }

  if stations.overlaps(quality) {
    fail settings.invalid("STATION_TOKENS", "shares a token with another role")
  }

  Roster { quality, stations, supervisors }
}

pub fn Roster.sign_in(self, request: http.SignInRequest) -> auth.SignIn<Text> {
  if auth.verify_token(request.bearer(), @supervisors) is some(proof) {
    return auth.by_proof(proof, supervisor_role)
  }

  if auth.verify_token(request.bearer(), @stations) is some(proof) {
    return auth.by_proof(proof, station_role)
  }

  auth.by_proof(auth.verify_token(request.bearer(), @quality), quality_role)
}
