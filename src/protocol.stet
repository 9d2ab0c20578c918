// The messages, and the frames that carry them. PROTOCOL.md describes both.
import json { Json }
import ./devices { Role }

pub const header_size = 4
pub const max_hello_size = 1_024  // A stranger can't make the server read more than this.
pub const max_request_size = 1 << 20

// ## From a device

pub type Request = hello(Hello)
pub Request is Json { tag = :member("type") }

pub data Hello { token: Text }

// ## From the server

pub type Reply = welcome(Welcome) | error(Refusal)
pub Reply is Json { tag = :member("type") }

pub data Welcome { device: Text, role: Role, acked: Int }

// Why a request wasn't carried out. Nothing was saved, except perhaps after `try_later`.
pub data Refusal { code: Code, detail: Text }

pub table Code | ends_connection: Bool {
  bad_request  | true
  too_large    | true
  bad_token    | true
  try_later    | true
}

pub fn parse(body: [u8]) -> Request fails Refusal {
  json.decode_strict<Request>(body) catch e { fail Refusal { code: :bad_request, detail: "{e}" } }
}

pub fn frame(body: [u8]) -> List<u8> { concat([u32(body.size).be_bytes(), body]) }

pub fn Reply.frame(self) -> List<u8> { frame(json.encode(self)) }
