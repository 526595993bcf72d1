// A theorem about the book. The game never calls it. Its `claim result` has the prover show that it
// returns true for every input.
part of book

// A book's own bytes are never taken for damaged, and never read as another book.
pub fn reads_back(book: Book) -> Bool {
  claim result

  again = Book.from_bytes(book.to_bytes()) catch flaw { return flaw is :forbidden_term }
  again == book
}
