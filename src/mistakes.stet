// Something in an input file that its author has to mend. The message says where it is.
pub data Mistake { message: Text }
