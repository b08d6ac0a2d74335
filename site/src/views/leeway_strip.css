.strip { position: relative; overflow: hidden }

.zone {
  position: absolute;
  inset-block: 1px 0;
  overflow: hidden;
  border-top: 3px solid var(--tone);
  background: var(--tint);
  color: var(--tone);
  font-size: 0.6875rem;
  font-weight: 600;
  line-height: 20px;
  text-indent: 5px;
  text-overflow: ellipsis;
  white-space: nowrap;
}
