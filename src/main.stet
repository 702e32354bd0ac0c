import ./queue

fn main() { Console.print("{queue.Queue.new().size()} items") }
