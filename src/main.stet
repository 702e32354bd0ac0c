import ./cluster

fn main() { Console.print("{cluster.Cluster(3).remembering()} nodes") }
