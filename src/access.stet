// Who is calling, and what they may do.
import codec
import server/auth
import server/config
import server/http
import ./state { database, media_role }

pub fn sign_in(media_tokens: config.Tokens, request: http.SignInRequest) -> auth.SignIn<Text> {
  if auth.verify_token(request.bearer(), media_tokens) is some(verified) {
    return auth.by_proof_lookup(verified, media => :found("media:{media.id}", media_role))
  }

  auth.by_hash(request.bearer(), hash => {
    person = database.state().token_holder(codec.hex(hash), Clock.now()) else return :unknown
    :found(person, 0)
  })
}
