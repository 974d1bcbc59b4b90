fn allows(sender: Str, networks: Str) -> Bool {
  is_allowed(addr.parse(sender) else panic("not an address"), addr.parse_nets(networks))
}

test allows {
  "127.0.0.1", default_networks        => true
  "10.1.2.3", default_networks         => true
  "fd00::1", default_networks          => true
  "8.8.8.8", default_networks          => false
  "64:ff9b::a01:203", default_networks => false
  "2002:a01:203::1", default_networks  => false
  "8.8.8.8", "10.0.0.0/8,8.8.8.0/24"   => true
  "::ffff:10.1.2.3", "10.0.0.0/8"      => true
  "127.0.0.1", "10.0.0.0/8"            => false
  "127.0.0.1", default_operators       => true
  "::1", default_operators             => true
  "10.1.2.3", default_operators        => false
  "fd00::1", default_operators         => false
}
