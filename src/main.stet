// Lace from One Snag: a puzzle about unraveling a sweater into lace.

fn main() { Console.print("Lace from One Snag") }
