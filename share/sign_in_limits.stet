// The hotline's computers are shared, and someone may forget to sign out.

pub const max_time_unused = 1h
pub const max_time_signed_in = 12h
