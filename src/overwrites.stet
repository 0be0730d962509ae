// The overwrites that a refusal reports and a `confirm` line allows.
import ./site { Bundle, Field, Origin }

// `bundle` would replace what `correction` put in `field`, though the correction was made after it.
// If the correction is an amendment, `host` names the bundle that it was made in.
pub data Overwrite { bundle: Text, correction: Text, field: Field, host: Text? = none }

pub fn Overwrite.of(bundle: Bundle, correction: Origin, field: Field) -> Overwrite {
  Overwrite {
    bundle: bundle.name,
    correction: correction.transaction,
    field,
    host: correction.host?.name,
  }
}

// An overwrite is direct if the field still holds the correction. An indirect one is of the field's
// newest correction, which another old bundle has already replaced. A swap is of a write of any
// age, which a move has just put ahead.
pub type LossKind = direct | indirect | swap

pub data Loss { overwrite: Overwrite, kind: LossKind }
