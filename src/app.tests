// An App for a case that a test has tampered with.
pub fn app_for(take case: Case) -> App { App { hearing: Hearing(case), book: Book() } }
