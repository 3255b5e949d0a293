# rising
An ordered map whose values may never fall as keys rise. SPEC.md describes it.
