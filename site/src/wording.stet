// How the page words things that several screens show.
import ../../src/roles { Role }

pub table role_title(role: Role) -> Str {
  :skipper       => "Skipper"
  :crew          => "Quay crew"
  :harbor_master => "Harbor master"
}
