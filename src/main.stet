fn main() { Console.print("Cut Your Own Sail") }
