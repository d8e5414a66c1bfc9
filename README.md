# broadcast
A bounded ring of events that any number of subscribers read at their own pace.
