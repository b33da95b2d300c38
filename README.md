# Forgotten Server Switch Off
An HTTP service that retires poorly understood services through observation and trial shutdowns.
