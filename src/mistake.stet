// A line isn't a command, or its file can't be loaded. The message tells the player why.
pub data Mistake { message: Text }
