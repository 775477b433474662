// The addresses that this site goes by, so that a link to it can be told from one to another. main
// reads them once, and gives them to the rest.
import net
import settings

// Each host is in lower case, with its port if a link would have one.
pub data OwnSite { hosts: List<Text> }

pub fn from_settings(port: net.Port, site_url: Href?) -> OwnSite {
  var hosts: List<Text> = ["localhost:{port}", "127.0.0.1:{port}"]
  for name in settings.list("HOSTS") else [] { hosts += [copy name, "{name}:{port}"] }
  if site_url is some(url) { hosts.push(url.host_and_port()) }

  OwnSite { hosts: hosts.map(host => host.lower_ascii()) }
}

// Gives a link from its path on, or none if there's anything in front but this site's address.
pub fn OwnSite.path_of(self, link: Str) -> Str? {
  from link

  if link.starts_with("/") { return link }
  rest = link.strip_prefix("https://") else link.trim_prefix("http://")
  host = rest.cut('/').0
  if @hosts.has(host.lower_ascii()) { rest[host.size..] } else { none }
}
