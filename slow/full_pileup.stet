// test/pileup.stet on a server that's almost full, which takes about a minute. To run it:
//
//     stet build && cd tmp && PROGRAM=$PWD/main stet run ../slow/full_pileup.stet
import /test/pileup

fn main() { pileup.pile_up(490) }
