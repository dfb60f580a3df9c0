# traced
Records where each value came from as a document is reshaped, so that an error in the final form can point at the original input.
