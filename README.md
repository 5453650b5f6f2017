# Stateful mock endpoints

An HTTP service that serves mock endpoints defined at run time. SPEC.md describes it.
