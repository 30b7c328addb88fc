// The types of value that the promises about traces are proved for. Stet looks for this file at the
// top of a package, and takes what it imports to an importer, where `stet prove deps` proves it.

must be proved

import ./promises/trace_promises { Run, keep_promises }

// A record such as a wide bus carries.
pub data Beat { address: u32, payload: [u64; 8], is_last: Bool }

pub fn for_int(run: Run<Int>) { keep_promises(run) }
pub fn for_u8(run: Run<u8>) { keep_promises(run) }
pub fn for_u64(run: Run<u64>) { keep_promises(run) }
pub fn for_text(run: Run<Text>) { keep_promises(run) }
pub fn for_words(run: Run<[u64; 8]>) { keep_promises(run) }
pub fn for_record(run: Run<Beat>) { keep_promises(run) }
pub fn for_byte_array(run: Run<[u8; 16]>) { keep_promises(run) }
pub fn for_byte_list(run: Run<List<u8>>) { keep_promises(run) }
