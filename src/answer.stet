// The outcome of looking for something: here is one, there are none, or the solver couldn't tell.
pub type Answer<T> = found(T) | impossible | undecided
