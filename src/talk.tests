expect host_name(:v4(0x7f00_0001)) == "127.0.0.1"
expect host_name(:v6(0, 0xffff_7f00_0001)) == "127.0.0.1"
expect host_name(:v6(0, 1)) == "0::1"
