// What the user knows of the cables between the instrument and the cell.
import ./elements { Amount }

pub type Leads {
  pub readonly ohms: Amount,
  pub readonly doubt: Amount,  // How far the resistance may be off, in ohms.
}

// The error is a fraction of the resistance.
pub fn Leads.constant(ohms: Amount, error: Amount) -> Leads { Leads { ohms, doubt: ohms * error } }

pub fn Leads.ohms_at(self, _hz: F64) -> F64 { @ohms }
