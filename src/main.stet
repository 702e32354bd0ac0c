import ./service

fn main() { Console.print("{service.Service.new().queue.size()} items") }
