// Runs test/crowd.stet with a crowd that's too slow for the gate. After `stet build`, type:
//
//     PROGRAM=tmp/main PORT=9000 stet run slow/big_crowd.stet
import /test/crowd

fn main() { crowd.play_beside(3000) }
