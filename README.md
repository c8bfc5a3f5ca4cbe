# Beach Café Shared Tabs

An HTTP service that merges waiters' offline changes to café tabs. SPEC.md describes it.
