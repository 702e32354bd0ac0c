import ./simulation

fn main() { Console.print("{simulation.Simulation(3, seed: 1).now} ms") }
