// The rules that span several calls, which are only here to be proved. A rule about one call is a
// claim on that call.
//
// rules/ has a file for each heading under "What's proved" in README.md, with the terms that its
// claims use. proofs/ has only what's needed to prove them.
part rules/recording, rules/reading, rules/cutting, rules/joining, rules/renumbering
part rules/completing_all, rules/completing_one, rules/arrivals
part proofs/cutting
part proofs/joining
part proofs/renumbering
part proofs/completing_all
part proofs/completing_one

import ./bundle { Bundle, CutShort, Misaligned, Piece, backlog_of, spans_of }
import ./channel { Backlog, Channel, LateSample, follow_each_other }
import ./exact { Ratio, Whole }
import ./fraction { Fraction }
import ./span { Span }
import ./timing { Timing }
