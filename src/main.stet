import ./node

fn main() { Console.print("view {node.Node.founder(0, 3).view}") }
