// How far a career has got. Whoever asks whether a trainee is waiting or has finished, or which
// offer they've reached, asks here. The store's rules and the claims work it out for themselves.

// A trainee has settled the first `settled` of a series' `offer_count` offers, and may meet the
// first `released`.
pub data Progress { settled: Size, released: Size, offer_count: Size }

// Offers are numbered from 1.
pub fn Progress.next_offer(self) -> Int { @settled + 1 }

// How many offers they've been shown, which includes the one on the table.
pub fn Progress.reached(self) -> Size { min(@settled + 1, @released) }

pub fn Progress.is_over(self) -> Bool { @settled >= @offer_count }

// Whether there's a next offer, and it has yet to be released.
pub fn Progress.is_waiting(self) -> Bool { not @is_over() and @settled >= @released }
