# stratify
Divides labelled records into training, testing or cross-validation folds, as SPEC.md describes.
