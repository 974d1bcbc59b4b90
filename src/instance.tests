test parse_address {
  "10.0.0.1:80"                => "10.0.0.1:80"
  "[::ffff:10.0.0.1]:80"       => "10.0.0.1:80"
  "[2001:DB8:0:0:0:0:0:01]:80" => "[2001:db8::1]:80"
  "[2001:db8:0:0:1:0:0:1]:80"  => "[2001:db8::1:0:0:1]:80"
  "[2001:db8::1:1:1:1:1]:80"   => "[2001:db8:0:1:1:1:1:1]:80"
  "[::10.0.0.1]:80"            => "[::a00:1]:80"
  "[64:ff9b::10.0.0.1]:80"     => "[64:ff9b::a00:1]:80"
  "10.0.0.1:65535"             => "10.0.0.1:65535"
  "10.0.0.1:65616"             => none
  "10.0.0.1:080"               => none
  "10.0.0.1:+80"               => none
  "010.0.0.1:80"               => none
  "10.1:80"                    => none
  "0xa.0.0.1:80"               => none
  "167772161:80"               => none
  "10.0.0.1.:80"               => none
  "[10.0.0.1]:80"              => none
  "fd00::1:80"                 => none
  "[fe80::1%eth0]:80"          => none
  "[::]:80"                    => none
  "[::ffff:0.0.0.0]:80"        => none
  "[ff02::1]:80"               => none
  "[::ffff:224.0.0.1]:80"      => none
  "10.0.0.1"                   => none
  "10.0.0.1:0"                 => none
  "0.0.0.0:80"                 => none
  "224.0.0.1:80"               => none
  "example.com:80"             => none
}

// The proofs take std's word for what a text names, so these write the spellings out by hand.
type Port = Int where 1 <= it <= 65_535

// Returns the groups written in every way that an IPv6 address can be: in either case, with or
// without leading zeros, with or without a dotted end, and with `::` for any run of zeros.
fn spellings(groups: [Int]) -> List<Text> {
  var all = List<Text>()
  for width in [1, 4] {
    hex = groups.map(group => group.hex(width))
    for parts in [hex, hex[..6] + [dotted(groups[6], groups[7])]] {
      all.push(parts.join(":"))
      limit = if parts.size == 8 { 8 } else { 6 }
      for first in 0..limit {
        for last in first..limit {
          if groups[last] != 0 { break }
          all.push("{parts[..first].join(":")}::{parts[last + 1..].join(":")}")
        }
      }
    }
  }

  all + all.map(text => text.upper_ascii())
}

fn dotted(high: Int, low: Int) -> Text { "{high / 256}.{high % 256}.{low / 256}.{low % 256}" }

test "every spelling of an IPv4 address gives the dotted one" (low: u16, port: Port) {
  high = each(0x0a00, 0x7f00, 0xc0a8, 0x0808)
  plain = "{dotted(high, low)}:{port}"
  expect parse_address(plain) == plain
  for spelling in spellings([0, 0, 0, 0, 0, 0xffff, high, low]) {
    expect parse_address("[{spelling}]:{port}") == plain
  }
}

// Only the unspecified address, the multicast ones and the broadcast one name no single host.
test "an IPv4 address is accepted exactly when it names one host, in any spelling" (port: Port) {
  ends = [0x0000, 0x0001, 0x00ff, 0xff00, 0xfffe, 0xffff]
  for high in ends[..] + [0x0a00, 0xdfff, 0xe000, 0xefff, 0xf000, 0xfeff] {
    for low in ends {
      is_one_host =
        (high, low) != (0, 0) and not (224 <= high / 256 <= 239) and (high, low) != (0xffff, 0xffff)
      mapped = spellings([0, 0, 0, 0, 0, 0xffff, high, low]).map(spelling => "[{spelling}]")
      for host in [dotted(high, low)] + mapped {
        expect (parse_address("{host}:{port}") is not none) == is_one_host
      }
    }
  }
}

test "every spelling of an IPv6 address gives one, which names that address" {
  // Each bit says whether a group is zero, so this tries every pattern of runs.
  for pattern in 0..128 {
    groups = [0xfd00] + List.filled_by(7, at => ((pattern >> at) & 1) * (0xa << (2 * at)))
    texts = spellings(groups).map(spelling => "[{spelling}]:80")
    expect parse_address(texts[0]) is some(address) and texts.has(address)
    expect texts.all(text => parse_address(text) == parse_address(texts[0]))
  }
}

test "the longest address fits" {
  longest = "[fdff:ffff:ffff:ffff:ffff:ffff:ffff:ffff]:65535"
  expect parse_address(longest) == longest
}
