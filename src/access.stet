// Who is calling, and what they may do.
import server/auth
import server/config
import server/http
import ./state { media_role }

pub fn sign_in(media_tokens: config.Tokens, request: http.SignInRequest) -> auth.SignIn<Text> {
  proof = auth.verify_token(request.bearer(), media_tokens)
  auth.by_proof_lookup(proof, media => :found("media:{media.id}", media_role))
}
