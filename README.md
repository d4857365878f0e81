# Fan Balancing Guide

An HTTP service that leads a field engineer through balancing a fan. SPEC.md describes it.
